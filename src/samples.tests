// Trips that several modules' tests share.
import ./clock
import ./network { JunctionId, Minutes, Network }
import ./network_file
import ./trip { Trip }
import ./wind { Wind }

// At 18 km/h, 300 metres take a minute. The ferry's two banks are both junction 12.
//
//     Office -5- North Bank ~ferry~ South Bank -5- Home
//        \--15-- Bridge --20------------------------/
//                   \--10-- Dead End
pub const river = """
  junction office 1 52.02 5.00 Office
  junction north 12 52.01 5.00 North Bank
  junction south 12 52.00 5.00 South Bank
  junction bridge 30 52.01 5.06 Bridge
  junction end 44 52.01 5.10 Dead End
  junction home 9 51.99 5.00 Home
  path office north 1500
  path office bridge 4500
  path bridge end 3000
  path bridge home 6000
  path south home 1500
  ferry north south 201 4 17:10 17:40
  ferry south north 201 4 17:15 17:45
  """

// A trip on a calm Monday at 17:00, from the network's first junction to its last.
pub fn trip_across(take network: Network, limit: Minutes) -> Trip {
  Trip {
    start: JunctionId.at(network.junctions, 0),
    home: JunctionId.at(network.junctions, network.junctions.size - 1),
    network: Frozen.of(network),
    leaves: 17 * clock.hour,
    limit,
    calm_speed: 18,
    wind: Wind {},
  }
}

pub fn river_trip(limit: Minutes) -> Trip { trip_across(network_file.parse(river), limit) }
