// What the morning says about the baker's order, and about tomorrow's jar.
import icons { Icon }
import ./rules/day { Day }
import ./rules/dough { Grain }
import ./rules/jar { Scraping }
import ./rules/loaf { Loaf }
import ./rules/order

pub view Verdict(day: Day, baked: Loaf) {
  live missed = order.missed(day, baked)

  <div class="outcome">
    if @missed.is_empty() {
      <strong class="filled">
        <Icon name={icons.circle_check}/>"{day.title}'s order is filled."
      </strong>
    } else {
      <strong>"{day.title}'s order is missed:"</strong>
      <ul>
        for part in @missed {
          <li>
            <Icon name={icons.circle_x}/>
            {part.goal}
            if part.reading(baked) is some(reading) { " (yours: {reading})" }
          </li>
        }
      </ul>
    }
  </div>
}

pub view NewJar(day: Day, scraping: Scraping) {
  <div class="outcome new-jar">
    <strong>"{day.title}'s jar:"</strong>
    <ul>
      for grain in Grain.all {
        blobs = scraping.jar.blobs_of(grain)
        if blobs == 0 { continue }
        <li>
          <span class="flour" style.background-color={grain.color}></span>"{blobs} {grain.label}"
        </li>
      }
    </ul>
    <p>
      "{scraping.scraped} scraped up, {scraping.fed} fed and {scraping.left_to_dry} left to dry"
    </p>
  </div>
}
