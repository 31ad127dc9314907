# Eye Diagram for Old Signals

`eye` recovers the wandering clock of a recorded digital signal, and overlays every bit to show how much margin is left.
