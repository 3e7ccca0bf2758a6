// A draft as it's seen from one region. Whoever works here uses only the region's numbers for
// nodes, and can't reach the draft's.

import ../planner/graph { Graph, Node }
import ./draft { Draft }
import ./region { Region }

pub type Workspace {
  pub readonly region: Region,  // Its targets are as they were when the work began.
  draft: Draft,
}
  claim every node in @region.nodes { node < @draft.targets.size }

pub spec fn Workspace.draft_size(self) -> Int { @draft.targets.size }

// It's still the same region of a draft of the same size.
pub spec fn Workspace.is_like(self, earlier: Workspace) -> Bool {
  identical(@region, earlier.region) and @draft_size() == earlier.draft_size()
}

// Holds the draft until `into_draft` gives it back.
pub fn Workspace.new(graph: Graph, take nodes: List<Node>, take draft: Draft) -> Workspace {
  proved require draft.targets.size == graph.node_count()
  proved require every node in nodes { node < graph.node_count() }
  claim result.region.nodes == old nodes and result.draft_size() == graph.node_count()

  Workspace { region: Region(graph, draft.targets, nodes), draft }
}

pub fn Workspace.into_draft(take self) -> Draft { @draft }

pub fn Workspace.node_count(self) -> Size { @region.nodes.size }

pub fn Workspace.swap(edit self, a: Node, b: Node) {
  proved require a < @node_count(), b < @node_count()
  claim @is_like(old self)

  @draft.swap(@region.nodes[a], @region.nodes[b])
}

// The first round in which both nodes are free.
pub fn Workspace.earliest(self, a: Node, b: Node) -> Size {
  proved require a < @node_count(), b < @node_count()

  @draft.timeline.earliest(@region.nodes[a], @region.nodes[b])
}

pub fn Workspace.should_give_up(self) -> Bool { @draft.should_give_up() }
