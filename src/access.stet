// Who may do what. Anyone may read the catalog, and the exports that change it take `Staff`, which
// only the author is.
import ./roles { Role }

pub fn may_curate(rank: Int) -> Bool { rank >= Role.author.rank() }
