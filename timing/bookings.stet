// Updates the last entries of a long file after a snapshot.
import ../test/checking { check }
import ./helpers { new_pool, text, within }

const count = 100_000

pub fn run() {
  var pool = new_pool(220_000), appended = List<u8>()
  pool.write("bookings", "")
  for number in 0..count {
    pool.append("bookings", text(number, 0))
    appended.extend(text(number, 0))
  }

  pool.take_snapshot("mon")
  var latest = copy appended
  within(1s, "updating the last entries", () => {
    for step in 0..count {
      number = count - 1000 + step % 1000
      entry = text(number, step + 1)
      pool.write_at("bookings", number * 300, entry)
      latest[number * 300..][..300].copy_from(entry)
    }
  })

  check(pool.read("bookings") == latest, "the live file has each entry as last written")
  check(pool.read_in("mon", "bookings") == appended, "the snapshot has them as they were appended")
}
