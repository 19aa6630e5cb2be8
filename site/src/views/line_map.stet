// The parchment in outline, with a block for each letter, so that no name is spelled out.
import ../state/desk

pub view LineMap() {
  live lines = desk.passage.lines()
  live longest = @lines.map(line => line.size()).max() else 1

  <figure class="line-map">
    <div
      class="blocks"
      dir={desk.direction}
      style.--columns={@longest}
      role="img"
      aria-label="Map of the faults and their reach"
    >
      for index, line in @lines key index {
        <div>
          for at in line.start..line.end { <Block at={at}/> }
        </div>
      }
    </div>
    <figcaption>
      "Each block is a letter. Names are gold, and faults have a dot."
      if desk.repaired_letters.has(true) { " A gray dot is a repaired fault." }
    </figcaption>
  </figure>
}

view Block(at: Size) {
  <i
    class.name={desk.names.any(name => name.has(at))}
    class.faulty={desk.inspection.faults.any(fault => fault.span.has(at))}
    class.repaired={desk.repaired_letters.get(at) is some(true)}
    data-work={desk.plan.work.get(at)}
  ></i>
}
