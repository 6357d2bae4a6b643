// How far the flat strip has been scrolled.
import ../rules/place { Place }
import ./desk

pub var place = Place {}

pub fn move(distance: F64) { @place = @place.moved(desk.half_twists, distance) }
