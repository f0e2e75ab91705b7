// The steps that a plan is made of.
import ./matching { Route }

pub type Step =
  | duplicate(Route)    // to a free name
  | move(Route)         // to a free name
  | replace(Route)      // moves a file over another, so that the name is never missing
  | remove(path: Text)  // anything but a folder that still holds something
  | make_folder(path: Text)
  | sync  // The steps before it reach the disk before any later one begins.
