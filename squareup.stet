// Turns a photograph of a canvas on the floor into a straight-on view of the painting.
