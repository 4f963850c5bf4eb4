# Door Keypad Collector

A UDP server that turns the raw scans of door keypads into PIN entries.
