# nestalloc

An allocator that can be interrupted between any two memory steps and called again by the handler, without waiting or switching interrupts off.
