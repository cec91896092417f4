# Twin Yard Crane Director
A library for a C++ simulator. It directs two cranes that share one track over stacks of containers.
