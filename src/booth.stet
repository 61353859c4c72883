// A booth is where some people sit down to play one game.
import ../share/pie { Wall }

pub data Booth { host_id: Text, wall: Wall }
