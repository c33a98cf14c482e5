// Why filling in forks and jumps as the braces close gives the segments that layout.stet asks for.
part of parser

// Once `read` tokens have been read, each segment is as it will be in the end, or an open group has
// yet to fill it in.
spec fn is_laid_out(tokens: [Token], read: Int, segments: [Segment], groups: [Group]) -> Bool {
  opaque

  layout.can_lay_out(tokens)
    and 0 <= read <= tokens.size
    and segments.size == index_of(tokens, read)
    and (every index, segment in segments {
      layout_of(tokens).get(index) == segment
        or any group in groups { group.may_change(index, segment) }
    })
    and every level, group in groups { group.is_aimed(tokens, read, groups.size - 1 - level) }
}

spec fn Group.may_change(self, index: Int, segment: Segment) -> Bool {
  @exits.has(index) or (@fork == index and is_unfilled_fork(segment, index))
}

// Where the group's fork and jumps have to lead, if `depth` groups are open inside it.
spec fn Group.is_aimed(self, tokens: [Token], read: Int, depth: Int) -> Bool {
  require layout.can_lay_out(tokens), 0 <= read <= tokens.size

  goal = layout_of(tokens)
  is_fork(goal.get(@fork), @fork, tokens, alternative_end(tokens, read, depth))
    and every exit in @exits {
      is_jump(goal.get(exit), tokens, group_end(tokens, read, depth))
    }
}

proof fn keeps_layout(
  tokens: [Token],
  read: Int,
  old_segments: [Segment],
  old_groups: [Group],
  segments: [Segment],
  groups: [Group],
) {
  require is_laid_out(tokens, read, old_segments, old_groups), 0 <= read < tokens.size
  require is_step(tokens[read], old_segments, old_groups, segments, groups)

  claim is_laid_out(tokens, read + 1, segments, groups)

  layout.lays_out_token(tokens, read)
}

// What reading one token does to the segments and the open groups.
spec fn is_step(
  token: Token,
  old_segments: [Segment],
  old_groups: [Group],
  segments: [Segment],
  groups: [Group],
) -> Bool {
  size = old_segments.size
  match token {
    :piece(segment) => segments == old_segments + [segment] and groups == old_groups
    :open => segments.size == size + 1
      and segments[..size] == old_segments
      and is_unfilled_fork(segments[size], size)
      and groups.last() is some(group)
      and groups == old_groups + [group]
      and group.fork == size
      and group.exits.is_empty()
    :comma => old_groups.last() is some(old_group)
      and groups.last() is some(group)
      and groups == old_groups.with_item_at(old_groups.size - 1, group)
      and group.fork == size + 1
      and group.exits == old_group.exits + [size]
      and segments.size == size + 2
      and old_group.fork < size
      and segments[..size] == old_segments.with_item_at(old_group.fork, :fork(group.fork))
      and is_unfilled_fork(segments[size + 1], size + 1)
    :close => old_groups.last() is some(group)
      and old_groups == groups + [group]
      and ends_group(old_segments, group.exits, segments)
  }
}

spec fn is_unfilled_fork(segment: Segment, index: Int) -> Bool {
  segment is :fork(target) and target == index + 1
}

spec fn ends_group(before: [Segment], exits: [Size], after: [Segment]) -> Bool {
  after.size == before.size and every index, segment in after {
    if exits.has(index) {
      segment is :jump(target) and target == after.size
    } else {
      segment == before[index]
    }
  }
}
