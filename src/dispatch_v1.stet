// A dispatch as earlier builds saved it. This is only for reading their saves.
part of dispatch

type DispatchV1 {
  letter: Letter,
  rider: Rider,
  trail: List<Place>,
  as_of: Turns,
  fate: FateV1 = :on_the_road,
  is_ask: Bool = false,
  errand: ErrandV1? = none,
  times: Times? = none,
}
  claim @trail.size >= 1 and @trail[0] == @letter.heading.place
  claim @letter.heading.at <= @as_of and @trail.size - 1 <= @as_of - @letter.heading.at
  claim (@errand is not none) == (@is_ask and @fate is :delivered)

pub DispatchV1 is store.Row

type FateV1 = on_the_road | delivered | captured(by: Name) | returned

data ErrandV1 { place: Place, since: Turns, stage: StageV1 = :waiting, answer: Letter? = none }

type StageV1 = waiting | homeward | back | captured(by: Name)

fn DispatchV1.upgraded(take self) -> Dispatch {
  stage: Stage = match (@fate, @errand?.stage) {
    (:on_the_road, _) => if @rider.quarry == @letter.from { :given_up } else { :outbound }
    (_, some(:waiting)) => :waiting
    (_, some(:homeward)) => :homeward
    (:returned, _) | (_, some(:back)) => :back
    (:captured(captor), _) | (_, some(:captured(captor))) => :captured(captor)
    (:delivered, none) => :delivered
  }

  Dispatch {
    letter: @letter,
    rider: @rider,
    trail: @trail,
    as_of: @as_of,
    stage,
    is_ask: @is_ask,
    errand: @errand.map(it => Errand { place: it.place, since: it.since, answer: it.answer }),
    times: @times,
  }
}
