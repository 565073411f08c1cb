// The editor's state. This module knows nothing about the screen or the disk.
import ./network { Network }

// The whole state is copied for each key, so what's large is Frozen.
pub type App { pub readonly network: Frozen<Network> }

pub fn App.new(take network: Network) -> App { App { network: Frozen.of(network) } }
