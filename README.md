# quirks
A Stet package that works out which hardware quirks apply to a device, from layers of rules, and finds the rules in a layer that contradict each other.
