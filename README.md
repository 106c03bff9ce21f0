# Wiring Files Over Thin Links

An HTTP file store that accepts revised files as differences from ones it already holds, and sizes
the transfer to short satellite windows.
