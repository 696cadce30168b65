/* A refusal may quote a name that's one long word. */
form { overflow-wrap: anywhere }
