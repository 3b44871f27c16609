expect describe_ending(:killed(11), Limits {}) == "was killed by SIGSEGV"
expect describe_ending(:killed(32), Limits {}) == "was killed by signal 32"
