
654319932 25585 46 2 4807
