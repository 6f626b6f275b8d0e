# A short cheddar make, from when the culture goes in.
add rennet: at pH 6.5, expected after 1h
cut: after 40m
stir: after 5m
drain: at pH 6.1, expected after 1h
turn: after 15m
turn again: after 15m
