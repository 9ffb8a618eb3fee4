# strokes

A terminal command that splits recorded oar force into rowing strokes, and measures each one.
