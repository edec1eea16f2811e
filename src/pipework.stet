// The tower's pipework, as a graph. Its nodes are pipes and tanks, and its edges are links.

// A position in `Pipework.pipes`.
pub type PipeId = Int

// A stretch of pipe with no valve in it, or a tank.
pub data Pipe { name: Text, is_tank: Bool }

// Water passes through a link in both directions. One without a valve can never be closed.
pub data Link { from: PipeId, to: PipeId, valve: Text? }

pub data Apartment { name: Text, pipe: PipeId }

pub data Pipework {
  pipes: List<Pipe> = [],
  links: List<Link> = [],
  apartments: List<Apartment> = [],
}
  where links.all(link => 0 <= link.from < pipes.size and 0 <= link.to < pipes.size),
    apartments.all(apartment => 0 <= apartment.pipe < pipes.size)
