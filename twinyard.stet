// Directs two cranes that share one track over a block of container stacks.
