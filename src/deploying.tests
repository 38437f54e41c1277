import file_details
import server/scenarios { main_host, run_command, write_file }
import ./helpers {
  build, deploy, live_version, make_link, names_in, read_through, version_in, with_releases,
  with_site,
}

with scenarios

test "each deploy gets a folder of its own, and the link moves to it" {
  with_site(() => {
    expect deploy("one") == 0 and live_version() == "one"
    expect deploy("two") == 0 and live_version() == "two"
    expect version_in("site/releases/1") == "one"
  })
}

test "a release keeps the build's permissions, times and links" {
  with_site(() => {
    build("one")
    make_link("lib/code", "build/shortcut")
    main_host().run_function(() => file_details.chmod("build/app", 0o750))
    expect run_command("site deploy build").exit_code == 0

    main_host().run_function(() => {
      original = file_details.metadata("build/app", false) else panic("it was built")
      deployed = file_details.metadata("site/current/app", false) else panic("it was deployed")
      expect deployed.mode == 0o750 and deployed.modified == original.modified
      expect file_details.link_target("site/current/shortcut") == "lib/code".bytes
    })
  })
}

test "a build that can't be copied changes nothing" {
  with_releases(1, () => {
    main_host().run_function(() => file_details.make_pipe("build/pipe", 0o600))

    // The last two hold the folder that they'd be copied into.
    source = each("build", "missing", "build/app", "site", ".")
    expect run_command("site deploy {source}").exit_code == 2
    expect live_version() == "1" and names_in("site/releases") == ["1"]
    expect names_in("site/.flip") == ["history.json"]
  })
}

test "a folder that the history doesn't know is never replaced" {
  with_site(() => {
    write_file("site/releases/1/app", "by hand")
    expect deploy("one") == 2
    expect read_through("site/releases/1/app") == "by hand"
  })
}

test "every release sees the same shared folder, whatever the build has there" {
  with_releases(1, () => {
    write_file("build/public/uploads/sample.png", "sample")
    expect deploy("2") == 0
    for number in 1..=2 {
      expect names_in("site/releases/{number}/public/uploads") == ["cat.png"]
    }
  })
}

test "a shared path may be a file, or a link to another disk" {
  with_site(() => {
    write_file("site/flip.json", `{"shared": [".env", "media"]}`)
    write_file("site/shared/.env", "secret")
    write_file("disk/dog.png", "dog")
    make_link("/here/disk", "site/shared/media")
    expect deploy("one") == 0
    expect read_through("site/current/.env") == "secret"
    expect read_through("site/current/media/dog.png") == "dog"
  })
}

test "a shared path that's missing stops the deploy" {
  with_site(() => {
    write_file("site/flip.json", `{"shared": [".env"]}`)
    expect deploy("one") == 2 and names_in("site/releases").is_empty()
  })
}

test "a link in the build can't lead a shared path's replacement to the real uploads" {
  with_site(() => {
    build("one")
    make_link(each("../../shared/public", "/here/site/shared/public"), "build/public")
    expect deploy("one") == 2
    expect read_through("site/shared/public/uploads/cat.png") == "cat"
  })
}

test "a folder without settings isn't taken for a site" {
  with_site(() => {
    write_file("home/notes", "")
    build("one")
    expect run_command("home deploy build").exit_code == 2 and names_in("home") == ["notes"]
  })
}
