# Merger Migration Move Groups

An HTTP service that groups two merging companies' servers by the connections they report, then tells each when to switch to the combined network.
