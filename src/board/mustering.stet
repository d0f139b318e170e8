// Keeps the muster and the news in step with a change that the board is partway through.
//
// At that point, the board's claim that everyone in a closed tunnel is missing may not hold. A
// board that breaks its claim can't be passed on, so these take just the fields that they need.
part of board

// This follows each change to the air, since the very next one may end the break. A source may
// have failed and closed nothing, because its tunnels were closed already.
fn note_break(
  closed: [Working],
  change: Change,
  phase: Phase,
  air: Air,
  roll: Roll,
  edit muster: Muster,
  edit news: List<News>,
) {
  claim identical(muster.accounted, old muster.accounted)
  claim keeps_rows(old muster, muster) and accounts_for_nobody(old muster, muster)
  claim identical(muster, old muster) or not news.is_empty()
  claim if closed.is_empty() and change is :nothing { identical(muster, old muster) }
  claim closed.is_empty() or phase is :new or overlooks_nobody(muster, roll, air)

  if closed.is_empty() and change is :nothing { return }

  news.append(closings(closed, air))
  if phase is not :new { muster.check_everyone(roll, change, air, edit news) }
}

fn closings(closed: [Working], air: Air) -> List<News> {
  closed.map(working => News {
    at: air.now,
    happening: :closing(working.name, cause.all_of(air, working)),
  })
}

fn account_for(
  tag: Text,
  account: Account,
  now: Moment,
  edit muster: Muster,
  edit news: List<News>,
) {
  if muster.account_for(tag, account) {
    news.push(News { at: now, happening: :accounted(tag, account.how) })
  }
}

fn account_for_each(tags: [Text], account: Account, edit muster: Muster) {
  claim keeps_rows(old muster, muster)
  claim every tag in tags { not muster.missing.has(tag) }
  claim every tag: Text {
    tags.has(tag) or muster.missing.get(tag) == (old muster).missing.get(tag)
  }

  for tag in tags { _ = muster.account_for(tag, account) }
}
