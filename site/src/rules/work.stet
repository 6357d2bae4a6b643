import json { Json }
import ./band { Band }
import ./ink { Stroke }

// Everything that someone has made. The loops aren't stored, since they follow from the band.
pub data Work { band: Band = Band {}, strokes: List<Stroke> = [] }
pub Work is Json
