// The timbers that samples can be linked in.
import json { Json }

pub table Timber | number: Int {
  one            | 1
  two            | 2
  three          | 3
  four           | 4
}

pub Timber is Json
