// What the customer has to say, and the stars that are at stake.
import icons { Icon }
import ../links
import ../rules/visit { max_stars }
import ../salon

live right_count = salon.settled_verdicts.count(it => it == :right)
live is_judged = salon.settled.is_all_dry() and not salon.is_finished

live remark = if salon.is_finished {
  salon.customer.thanks
} else if not @is_judged {
  salon.customer.request
} else if @right_count == 0 {
  "Oh. Oh, dear. That isn't the picture at all."
} else {
  "It's partly the picture. But I did want all of it."
}

pub view Speech() {
  <section class="speech" aria-label="Customer">
    <h2>{salon.customer.title}</h2>
    if salon.customer.origin is :walk_in(walk_in) {
      <button class="small ghost share" on.click={links.copy_link(links.link_to_walk_in(walk_in))}>
        <Icon name={icons.link}/>
        "Copy a link"
      </button>
    }
    if not salon.is_in_studio {
      <p class="score">
        <span>{progress()}</span>
        <Stars count={salon.visit.stars()}/>
      </p>
    }
    <p class="remark" role="status">
      <b>"{salon.customer.name}: "</b>
      "“{@remark}”"
      if @is_judged {
        <b class="tally">" {@right_count} of {salon.verdicts.size} locks right."</b>
      }
    </p>
  </section>
}

fn progress() -> Text {
  dryings = Int(salon.visit.dryings)
  if salon.is_finished { return "Made in {dryings.with_noun("drying", "dryings")}" }
  "Drying {dryings + 1} can earn"
}

pub view Stars(count: Int) {
  <span class="stars" role="img" aria-label="{count} of {max_stars} stars">
    for star in 0..max_stars {
      <span class.earned={star < count}><Icon name={icons.star}/></span>
    }
  </span>
}
