# envelope

A command that finds the worst shear, moment and deflection along a continuous beam.
