import calls { Seen }
import tasks
import server/scenarios { anonymous, kill, start }
import ./games { EditionDetails }
import ./main { play }
import ./reports
import ./helpers/own_searches { steps_of }
import ./helpers/results { act_on, current, get_confirmed, reported, reports_on }
import ./helpers/scenes { Scene, add_build, add_edition, delete_build, moss_knight }

with scenarios

test "steps are saved, replaced and removed for one person on one edition" {
  play(() => {
    scene = moss_knight()
    (Scene { usa, ann, bo, .. }, europe) = (scene, scene.broken("Moss Knight", 140))
    for (person, id) in [(ann, usa), (ann, europe), (bo, usa)] {
      for build in [130, 121, 139] { _ = person.send(Server.steps.add(id, build, :bad)) }
    }

    _ = ann.send(Server.steps.add(usa, 130, :untestable))
    _ = ann.send(Server.steps.undo(usa, 139))
    kill()
    start([])
    expect steps_of(ann, usa) == [(121, :bad), (130, :untestable)]
    _ = ann.send(Server.steps.start_again(usa))
    expect steps_of(ann, usa).is_empty()
    for (person, id) in [(ann, europe), (bo, usa)] {
      expect steps_of(person, id) == [(121, :bad), (130, :bad), (139, :bad)]
    }
  })
}

test "a step needs an account, a Regressed edition, and a listed build inside its break" {
  play(() => {
    Scene { usa, ann, bo, author, .. } = moss_knight()
    for build in [120, 140] {
      expect ann.send(Server.steps.add(usa, build, :good)) fails e
        and e.message == "Build {build} isn't between the confirmed builds, 120 and 140."
    }

    delete_build(author, 125)
    for build in [125, 161] {
      expect ann.send(Server.steps.add(usa, build, :good)) fails e
        and e.message == "The author hasn't listed build {build}."
    }

    expect anonymous().send(Server.steps.add(usa, 130, :good)) fails e and e.kind is :signed_out
    expect ann.send(Server.steps.add("mars", 130, :good)) fails e and e.kind is :not_found
    japan = add_edition(author, "Moss Knight", :japan)
    get_confirmed(bo, japan, [(105, :good)])
    expect ann.send(Server.steps.add(japan, 130, :good)) fails e
      and e.message == "This edition isn't Regressed, so there's nothing to search for."
    expect steps_of(ann, usa).is_empty()
  })
}

test "of three steps that a person takes at once with room for one, one is saved" {
  play(() => {
    Scene { usa, ann, bo, author, .. } = moss_knight()
    wide = add_edition(author, "Tidal Racer")
    get_confirmed(bo, wide, [(100, :good), (160, :bad)])
    for build in 101..=149 { _ = ann.send(Server.steps.add(wide, build, :untestable)) }
    replies = tasks.map_index(3, i => ann.post_call(Server.steps.add(wide, 150 + i, :good)))
    expect replies.count(reply => reply.contains("You have 50 steps on this edition.")) == 2

    _ = ann.send(Server.steps.add(wide, 101, :good))
    _ = ann.send(Server.steps.add(usa, 130, :good))
    _ = bo.send(Server.steps.add(wide, 130, :good))
    expect steps_of(ann, wide).size == 50 and steps_of(ann, wide)[0] == (101, :good)
  })
}

test "making a report removes just that person's step on that edition and build" {
  play(() => {
    scene = moss_knight()
    (Scene { usa, ann, bo, .. }, europe) = (scene, scene.broken("Moss Knight", 140))
    for (person, id) in [(ann, usa), (ann, europe), (bo, usa)] {
      for build in [125, 130] { _ = person.send(Server.steps.add(id, build, :bad)) }
    }

    ann.send(Server.reports.withdraw(reported(ann, usa, 130, :good).id))
    expect steps_of(ann, usa) == [(125, :bad)]
    expect steps_of(ann, europe).size == 2 and steps_of(bo, usa).size == 2
  })
}

test "everyone's steps on a build go with it" {
  play(() => {
    scene = moss_knight()
    (Scene { usa, ann, bo, author, .. }, europe) = (scene, scene.broken("Moss Knight", 140))
    searches = [(ann, usa), (ann, europe), (bo, usa)]
    for (person, id) in searches {
      for build in [125, 130] { _ = person.send(Server.steps.add(id, build, :good)) }
    }

    delete_build(author, 130)
    add_build(author, 130)
    for (person, id) in searches { expect steps_of(person, id) == [(125, :good)] }
  })
}

type Correction = serial | region | revision | deletion

test "steps go when their edition is deleted or becomes another, and stay otherwise" {
  play(() => {
    scene = moss_knight()
    (Scene { usa, ann, author, .. }, europe) = (scene, scene.broken("Moss Knight", 140))
    for id in [usa, europe] { _ = ann.send(Server.steps.add(id, 130, :good)) }
    for listed in reports_on(usa) {
      act_on(author, listed, :reopen)
      act_on(author, current(listed), :reject)
      act_on(author, listed, :delete)
    }

    (shown, correction) = (author.send(Server.games.edition(usa)).this, each(Correction.all))
    if correction is :deletion {
      author.send(Server.games.delete(Seen.of(shown)))
    } else {
      _ = author.send(Server.games.update(usa, calls.Edit.of(shown.details, match correction {
        :region => EditionDetails { ..shown.details, region: :japan }
        :revision => EditionDetails { ..shown.details, revision: "Rev 1" }
        else => EditionDetails { ..shown.details, title: "Moss King", serial: "MK-1" }
      })))
    }

    expect steps_of(ann, usa).is_empty() == (correction is not :serial)
    expect steps_of(ann, europe) == [(130, :good)]
  })
}
