# Why the task was late

Collects task switches from a test bench over UDP (PROTOCOL.md), and answers questions about them over TCP.
