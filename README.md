# The Question Before Us
A full-screen terminal program for the chair of a meeting that is adopting a charter.

    stet build
    tmp/main example
