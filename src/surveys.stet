// A survey is one truck's run along a route.
import json { Json }
import sql { Row }
import time { Date }
import ./units { Station }

pub type Status = uploading | sectioning | sectioned
pub Status is Json
pub Status is Row

// It has a reading for every ten metres from start_m up to end_m.
pub data Survey {
  id: Int,
  route_id: Int,
  truck_id: Int,
  surveyed_on: Date,
  start_m: Station,
  end_m: Int,
  status: Status,
}

pub Survey is Json
pub Survey is Row
