// A safe is a train of wheels, and a place in the case for each of them.
import ./train { Train }

// The sockets zigzag across the case from the left, the even ones above and the odd ones below. So
// every wheel has a clear line up to the bar, and belts between near sockets never cross.
pub data Safe { train: Train, sockets: List<Int> } where sockets.size == train.wheels.size

pub fn is_upper(socket: Int) -> Bool { socket % 2 == 0 }

pub fn can_be_belted(socket: Int, other: Int) -> Bool { 1 <= (socket - other).abs() <= 2 }
