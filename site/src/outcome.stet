// What the morning says about the baker's order, and about tomorrow's jar.
import icons { Icon }
import ./rules/day { Day }
import ./rules/dough { Grain }
import ./rules/jar { Scraping }
import ./rules/loaf { Loaf }
import ./rules/order

pub view Verdict(day: Day, baked: Loaf) {
  live missed = order.missed(day, baked)

  <div class="outcome">
    if @missed.is_empty() {
      <strong class="filled">
        <Icon name={icons.circle_check}/>"{day.title}'s order is filled."
      </strong>
    } else {
      <strong>"{day.title}'s order is missed:"</strong>
      <ul>
        for part in @missed {
          <li>
            <Icon name={icons.circle_x}/>
            {part.goal}
            if part.reading(baked) is some(reading) { " (yours: {reading})" }
          </li>
        }
      </ul>
    }
  </div>
}

pub view NewJar(day: Day, scraping: Scraping) {
  <div class="outcome new-jar">
    <strong>"{day.title}'s jar:"</strong>
    <ul>
      for grain in Grain.all {
        blobs = scraping.jar.blobs_of(grain)
        if blobs == 0 { continue }
        <li>
          <span class="flour" style.background-color={grain.color}></span>"{blobs} {grain.label}"
        </li>
      }
    </ul>
    <p>
      "{scraping.scraped} scraped up, {scraping.fed} fed and {scraping.left_to_dry} left to dry"
    </p>
  </div>
}

// Friday's order ends the week. The bunting and the confetti hang over the kitchen.
pub view SendOff() {
  <div class="party" aria-hidden="true">
    <div class="bunting">
      for _ in 0..24 { <span></span> }
    </div>
    for scrap in 0..40 {
      <span
        class="confetti"
        style.left="{scrap * 37 % 100}%"
        style.animation-delay="{scrap * 173 % 3000}ms"
      ></span>
    }
  </div>
  <aside class="send-off" aria-label="The end of the week">
    <h3><Icon name={icons.party_popper}/>"You baked the whole week!"</h3>
    <p>"Five nights, and five orders filled. The baker leaves the lid loose on purpose now."</p>
  </aside>
}
