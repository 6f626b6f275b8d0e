// Drives a cheese recipe's steps from the clock and the curd's pH.

pub module
