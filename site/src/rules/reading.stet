// Reads a diary from a text that may be damaged.
import json
import ./diary { Diary }

pub data Reading { diary: Diary }

pub fn read_diary(text: Str) -> Reading? { Reading { diary: try json.try_decode<Diary>(text) } }
