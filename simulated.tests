const site = SiteId(0)

fn SimulatedSites.bytes_at(edit self, offset: Size, size: Size) -> List<u8> {
  var bytes = List.filled(size, u8(99))
  if @read(site, offset, edit bytes) is not :done { panic("the site is up") }
  bytes
}

test "bytes can be written and erased across pages, however far in" {
  var sites = SimulatedSites.new()
  offset = (1 << 50) - 2
  expect sites.write(site, offset, List.filled(10_000, u8(7))) == :done
  expect sites.bytes_at(offset - 1, 4) == [0, 7, 7, 7]
  expect sites.erase(site, offset + 1, 9_998) == :done
  expect sites.bytes_at(offset, 10_000) == concat([[7], List.filled(9_998, u8(0)), [7]])
  expect sites.count_held(site, 7) == 2 and sites.bytes_written(site) == 10_000
  expect sites.count_held(SiteId(1), 7) == 0
}

test "a site that's down keeps its data, until its disk is replaced" {
  var sites = SimulatedSites.new(), bytes = [u8(0)]
  _ = sites.write(site, 0, [1])
  sites.take_down(site)
  expect sites.read(site, 0, edit bytes) == :down
  expect sites.write(site, 0, [2]) == :down and sites.erase(site, 0, 1) == :down
  sites.bring_up(site)
  expect sites.bytes_at(0, 1) == [1]
  sites.replace_disk(site)
  expect sites.bytes_at(0, 1) == [0]
}

test "an interrupted write is half done, and leaves the site down" {
  var sites = SimulatedSites.new()
  sites.interrupt_next(site)
  expect sites.write(site, 0, [1, 2, 3, 4]) == :interrupted
  expect sites.write(site, 0, [1, 2, 3, 4]) == :down
  sites.bring_up(site)
  expect sites.bytes_at(0, 4) == [1, 2, 0, 0]
}

test "a store's bytes can be added to, saved over and cut short" {
  var store = SimulatedStore.new()
  expect store.save(0, [1, 2, 3]) == :done and store.save(2, [4, 5]) == :done
  expect store.save(0, [6]) == :done and store.save(5, [7]) == :failed
  expect store.load() == :loaded([6, 2, 4, 5])
  expect store.truncate(1) == :done and store.bytes == [6]
}

test "a torn save leaves its first half, and the store down" {
  var store = SimulatedStore.new()
  store.bytes = [1, 2, 3]
  store.interrupt_next()
  expect store.save(0, [4, 5, 6, 7]) == :failed
  expect store.load() == :failed and store.save(0, [8]) == :failed and store.truncate(0) == :failed
  store.bring_up()
  expect store.load() == :loaded([4, 5, 3])
  store.take_down()
  expect store.load() == :failed
}
