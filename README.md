# When to Start Heating

A server that learns how each house warms and cools, and says when to start heating it.
