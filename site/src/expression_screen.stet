// One expression. A person first brackets it, and then sees how everyone else did.
import icons { Icon }
import widgets/relative_time { RelativeTime }
import ../../src/readings { Camp, Detail }
import ./bracketing { Bracketing }
import ./brackets { Bracketed, Unbracketed }
import ./figures { Bar, percent }
import ./layout { Shell }
import ./tree { Tree }

view ExpressionScreen(id: Text) at "/expressions/{id}" in Shell {
  live detail = await Server.readings.of_expression(id)

  <title>{@detail.expression.text()}</title>
  if @detail.camps.is_empty() {
    <header>
      <hgroup>
        <h1>"Where do the brackets go?"</h1>
        <p>"Go with your instinct. There's no wrong answer."</p>
      </hgroup>
      if @detail.next_unread is some(next) {
        <a class="button ghost" href="/expressions/{next}">"Skip for now"</a>
      }
    </header>
    <Bracketing id={id} expression={@detail.expression}>
      match @detail.reader_count {
        0 => "Nobody has read this one yet. "
        1 => "1 person has read this one. "
        else => "{@detail.reader_count} people have read this one. "
      }
      "You'll see other readings once yours is final, and then you can't change it."
    </Bracketing>
    <dl class="glossary">
      for operator in @detail.glossary {
        <div><dt><code class="symbol">{operator.symbol}</code></dt><dd>{operator.meaning}</dd></div>
      }
    </dl>
  } else {
    <Results detail={@detail}/>
  }
}

view Results(detail: Detail) {
  <header>
    <hgroup>
      <h1><Unbracketed expression={detail.expression}/></h1>
      <p>
        <span class="verdict">{verdict(detail)}</span>
        " Posted "
        <RelativeTime at={detail.posted_at} is_past={true}/>
        "."
      </p>
    </hgroup>
    if detail.next_unread is some(next) {
      <a class="button primary" href="/expressions/{next}" autofocus>
        "Next expression"
        <Icon name={icons.arrow_right}/>
      </a>
    }
  </header>
  <ul class="camps">
    for camp in detail.camps key camp.grouping.text(detail.expression) {
      <CampCard detail={detail} camp={camp}/>
    }
  </ul>
}

fn verdict(detail: Detail) -> Text {
  others = detail.reader_count - 1
  agreeing = detail.camps.filter(camp => camp.is_mine).sum(camp => camp.names.size - 1)
  if others == 0 { return "You're the first to read this one." }
  if agreeing == others { return "Everyone so far reads it your way." }
  if agreeing == 0 { return "Nobody else reads it your way so far." }
  "{agreeing} of the {others} others read it your way."
}

view CampCard(detail: Detail, camp: Camp) {
  <li class="card camp" class.mine={camp.is_mine}>
    <div class="about">
      <div class="row">
        <h2><Bracketed expression={detail.expression} grouping={camp.grouping}/></h2>
        if camp.is_mine { <span class="badge primary">"Your reading"</span> }
      </div>
      <p class="share">
        <strong>{camp.names.size.with_noun("reader", "readers")}</strong>
        " · {percent(camp.names.size, detail.reader_count)}%"
      </p>
      <Bar part={camp.names.size} whole={detail.reader_count}/>
      if not camp.names.is_empty() {
        <p class="names muted">{camp.names.sorted().join(", ")}</p>
      }
      if not camp.tables.is_empty() {
        <p class="tables">
          <span class="muted">"Bracketed this way by "</span>
          for i, link in camp.tables {
            if i > 0 { " · " }
            <a href="/tables/{link.id}">{link.title}</a>
          }
        </p>
      }
    </div>
    <Tree expression={detail.expression} grouping={camp.grouping}/>
  </li>
}
