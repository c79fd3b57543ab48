// The game that's being played.
import ./gallery { Picture }

pub var picture = Picture.toadstool
pub live drawing = @picture.drawing()
