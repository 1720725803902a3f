// The edits to the houses, and to the hours that their residents have agreed to be away.
part of plan

pub fn Plan.add_house(edit self, name: Str) -> Int {
  claim identical(self, Plan { ..old self, houses: @houses, next_id: @next_id })
  claim @houses == old @houses + [House { id: result, name, away: [] }]

  @houses.push(House { id: @next_id, name })
  @next_id += 1
  @next_id - 1
}

pub fn Plan.rename_house(edit self, id: Int, name: Str) {
  claim identical(self, Plan { ..old self, houses: @houses })
  claim @houses.size == old @houses.size
  claim every i, was in old @houses {
    @houses[i] == if was.id == id { House { ..was, name } } else { was }
  }

  @houses[@houses.find_where(house => house.id == id) else return].name = name
}

pub fn Plan.remove_house(edit self, id: Int) {
  claim identical(self, Plan { ..old self, houses: @houses, layers: @layers })
  claim @houses == (old @houses).filter(house => house.id != id)
  claim @layers == (old @layers).filter(layer => layer.house != id)

  @houses.retain(house => house.id != id)
  @layers.retain(layer => layer.house != id)
}

pub fn Plan.add_absence(edit self, house_id: Int, span: Span) {
  claim identical(self, Plan { ..old self, houses: @houses })
  claim @houses.size == old @houses.size
  claim every i, was in old @houses {
    is_added = was.id == house_id and not was.away.has(span)
    @houses[i] == House { ..was, away: @houses[i].away }
      and if is_added { @houses[i].away == was.away + [span] } else { @houses[i].away == was.away }
  }

  at = @houses.find_where(house => house.id == house_id) else return
  if not @houses[at].away.has(span) { @houses[at].away.push(span) }
}

pub fn Plan.remove_absence(edit self, house_id: Int, span: Span) {
  claim identical(self, Plan { ..old self, houses: @houses })
  claim @houses.size == old @houses.size
  claim every i, was in old @houses {
    away = was.away.filter(other => other != span)
    @houses[i] == if was.id == house_id { House { ..was, away } } else { was }
  }

  at = @houses.find_where(house => house.id == house_id) else return
  @houses[at].away.retain(other => other != span)
}
