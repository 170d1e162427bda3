part of kennels

proof fn dropping_adds_no_entry(stays: [Stay], waiting: [Animal], date: Date, name: Str) {
  claim stays
      .filter(stay => not stay.animal.is_gone_by(date))
      .count(stay => stay.animal.name == name)
    <= stays.count(stay => stay.animal.name == name)
  claim waiting.filter(other => not other.is_gone_by(date)).count(other => other.name == name)
    <= waiting.count(other => other.name == name)
}

proof fn revising_keeps_entries(waiting: [Animal], revised: [Animal], name: Str) {
  claim waiting.map(other => latest(other, revised)).count(other => other.name == name)
    == waiting.count(other => other.name == name)
}
