// Trims on a full disk, which publish the start by the spare file.
import server/scenarios { main_host, power_loss, read_file, run_command, write_file }
import ../main { with_log }
import ./helpers {
  add_reader, at_each_file_operation, chat, expect_trimmed, fill_disk, logtrim, published_start,
  register_at_30, set_free_bytes, start_file,
}

test "a log can be trimmed on a full disk, again and again" with scenarios {
  with_log(chat, () => {
    main_host().edit_disk(disk => disk.supports_swaps = each(true, false))
    write_file(start_file, "000\n")  // The simulated disk counts bytes, so this stands for a block.
    for position in [30, 120] {
      set_free_bytes(1000)
      _ = logtrim("register chat ann")
      _ = logtrim("save chat ann {position}")
      fill_disk()
      _ = logtrim("trim chat --keep 30d")
      expect_trimmed(chat, position)
    }
  })
}

// Leaves the start at 30. The simulated disk counts bytes where a real one counts blocks, so later
// starts need to have as many digits.
fn trim_to_30_and_fill_disk() {
  register_at_30()
  _ = logtrim("trim chat --keep 30d")
  fill_disk()
}

fn expect_trim_on_full_disk() {
  set_free_bytes(1000)
  add_reader("ann", 90)
  fill_disk()
  _ = logtrim("trim chat --keep 30d")
  expect_trimmed(chat, 90)
}

test "a full disk can still be trimmed once a writer has taken what the last trim freed"
    with scenarios {
  with_log(chat, () => {
    trim_to_30_and_fill_disk()
    (trim, _) =
      at_each_file_operation(250, () => run_command("logs trim chat --keep 30d"), () => fill_disk())

    expect trim.exit_code == 0
    expect_trim_on_full_disk()
  })
}

test "however a trim ends on a full disk, the next one works there" with scenarios {
  set_time_limit(120s)
  with_log(chat, () => {
    trim_to_30_and_fill_disk()
    set_free_bytes(1000)
    _ = logtrim("save chat ann {each(30, 60)}")
    fill_disk()

    _ = simulate(
      () => for _ in 0..2 {
        _ = run_command("logs trim chat --keep 30d")
        fill_disk()
      }
    )

    power_loss()
    expect published_start() is 30 | 60
    expect read_file("logs/chat")?.slice(published_start(), chat.size) == chat[published_start()..]
    expect_trim_on_full_disk()
  })
}
