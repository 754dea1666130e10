// What --share asks for. A *place* is one of the sheet's tiles, and a *stored tile* is a square of
// indices that any number of a picture's places are drawn from.

pub data Sharing { has_flips: Bool }
