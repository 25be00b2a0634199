import json { Json }
import sql { Row }

pub type Season = spring | summer | autumn | winter
pub Season is Json
pub Season is Row
