// The page's state: the scene, and all that follows from it.
import ./experiments
import ./rational { Rational }
import ./reading { Reading }

pub var scene = experiments.first_scene()

// These two stand between, so that moving the path doesn't work out the residues again.
live placed = @scene.marks
live curve = @scene.contour

pub live function = Rational(@placed)
pub live path = @curve.path()
pub live reading = Reading(@function, @path)
