// Learns the cheapest path through a network of stages when only each trip's total cost is seen.

pub module
