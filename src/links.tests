test "a link replaces the one before it, in both directions" {
  var links = Links.new(2)
  links.set(1, 0, each(Link.all))
  link = each(Link.all)
  links.set(0, 1, link)
  expect links.carries(0, 1) == (link != :cut)
  expect links.carries(1, 0) == (link == :two_way)
}

test "listeners come in the order of their ids" {
  var links = Links.new(4)
  for listener in [3, 1, 2] { links.set(0, listener, :one_way) }
  expect links.listeners_of(0) == [1, 2, 3]
}
