// A travel site keeps tiny descriptions beside large photographs, on five disks that misbehave.
import random
import stripefs { Disk, Pool }

const disk_sectors = 8192
const hotels = ["alpenhof", "bellavista", "casa-azul", "dunes-inn"]

fn description_of(hotel: Str) -> Text { "{hotel}: quiet rooms, and breakfast on the terrace." }

fn photo_of(hotel: Str) -> List<u8> {
  var rng = random.new(hotel.size)
  rng.bytes(hotel.size * 50_000)
}

fn check_files(edit pool: Pool) {
  intact = hotels.count(hotel => {
    pool.read("{hotel}/text") == description_of(hotel).bytes
      and pool.read("{hotel}/photo") == photo_of(hotel)
  })

  Console.print("  {intact} of {hotels.size} hotels read correctly")
}

fn print_space(pool: Pool) {
  files = pool.space().files
  Console.print(
    "  {files.data} bytes of data, {files.parity} of parity and {files.padding} of padding"
  )
}

fn main() {
  var disks = List.filled(5, Disk.new(disk_sectors))
  var pool = Pool.format(edit disks)

  Console.print("Each description takes a stripe of two sectors")
  for hotel in hotels { pool.write("{hotel}/text", description_of(hotel)) }
  print_space(pool)

  Console.print("Photographs spread over all five disks")
  for hotel in hotels { pool.write("{hotel}/photo", photo_of(hotel)) }
  print_space(pool)

  Console.print("Disk 3 starts to return wrong bytes")
  for sector in 1..disk_sectors by 100 { pool.disk(3).corrupt(sector * 512) }
  check_files(edit pool)
  pool.scrub()
  for at in 0..pool.disk_count() {
    errors = pool.health(at).checksum_errors
    if errors > 0 {
      Console.print("  disk {at} was wrong in {errors} stripes, which are now repaired")
    }
  }

  Console.print("Disk 1 dies")
  pool.disk(1).unplug()
  check_files(edit pool)

  Console.print("A blank disk takes its place")
  walk = pool.replace_disk(1, Disk.new(disk_sectors))
  written = pool.disk(1).sectors_written
  Console.print(
    "  {walk.stripes} stripes were rebuilt, with {written} sector writes to a disk of {disk_sectors}"
  )

  Console.print("The site restarts without disk 4")
  disks = pool.close()
  disks[4].unplug()
  pool = Pool.open(edit disks)
  check_files(edit pool)
}
