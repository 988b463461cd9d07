# parking

Mutexes, condition waits and one-time events that take a byte each, because all their sleeping threads live in one shared table of wait queues.
