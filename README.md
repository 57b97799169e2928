# Pitch Calls Practice Board

A TCP server that shares a soccer tactics board, for practicing the calls that teammates shout.
