// The picture that's being drawn.
import json { Json }
import ./sketch { Sketch }

pub data Draft { sketch: Sketch }
pub Draft is Json

pub fn Draft.new() -> Draft { Draft { sketch: Sketch() } }
