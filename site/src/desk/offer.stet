// Finds an answer with one drop fewer, in time for a cry to offer less soap.
import worker
import ../rules/less_soap { answer_at_hand, leaner_answer }
import ./desk

const time_to_offer = 5s

task find_less_soap {
  restart on desk.stage

  match desk.stage {
    // The search can take seconds, so it begins with the try, and is usually over before the cry.
    :breathing => search()
    :crying => {
      try_answers_at_hand()
      await sleep(time_to_offer)
      search.stop()
    }
    else => search.stop()
  }
}

action search() {
  restart if running

  if desk.leaf.shorter is not none { return }
  (tray, played) = (desk.leaf.tray, desk.leaf.arrangement)
  found = await worker.run(() => leaner_answer(tray, played)) else return
  if found is some(leaner) { desk.learn_of(leaner) }
}

// The worker's script has to be fetched, so with no connection the search never answers.
fn try_answers_at_hand() {
  if desk.leaf.shorter is not none { return }
  if answer_at_hand(desk.leaf.tray, desk.leaf.arrangement) is some(leaner) { desk.learn_of(leaner) }
}
