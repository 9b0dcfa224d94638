// The state of the interface, and what the chair can do to it.
import ./draft { Draft }

pub data App { draft: Draft }
