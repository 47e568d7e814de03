// What the staff tell every node before a run: the servers' limits and the catalog of episodes.

// Positions in the lists of servers and of episodes.
pub type ServerId = Size
pub type EpisodeId = Size

// The upper bounds are there so that a product of two inputs can't overflow.
pub type Amount = Int where 1 <= it <= 1_000_000_000
pub type PanelCount = Int where 1 <= it <= 100_000

pub data Episode { title: Text, release: Moment, panels: PanelCount, panel_kb: Amount }

pub fn Episode.size_kb(self) -> Size { @panels * @panel_kb }
