// Finds the shortest way through the air between two places, going round the rock.
import ./cliff { Cliff }
import ./face { outward_directions }
import ./vector { Vector, between, distance, nearest_share }

// The middle of the rope stays this many millimeters off each corner.
const standoff = 20.0

// A corner that juts out, where a path can turn. `arriving` and `leaving` are the directions of the
// rock on either side.
data Post { at: Vector, arriving: Vector, leaving: Vector }

// The shortest way from one post to another, and the post that it goes to first.
data Link { length: F64, next: Size }

// A post that can be reached in a straight line.
data Sighting { post: Size, length: F64 }

pub type Air { boundary: List<Vector>, posts: List<Post>, links: List<List<Link>> }

pub fn Air.new(cliff: Cliff) -> Air {
  // The boundary is a hair closer to the rock than the posts, so a path from one post to the next
  // doesn't graze it.
  outline = cliff.outline().map(Vector.of)
  var air = Air {
    boundary: moved_out(outline, standoff - 0.5),
    posts: posts_of(moved_out(outline, standoff)),
    links: [],
  }

  air.links = air.link_posts()
  air
}

fn moved_out(outline: [Vector], by: F64) -> List<Vector> {
  outward = outward_directions(outline)
  List.filled_by(outline.size, i => outline[i] + outward[i] * by)
}

fn posts_of(line: [Vector]) -> List<Post> {
  var posts = List<Post>()
  for i in 1..line.size - 1 {
    (arriving, leaving) = ((line[i] - line[i - 1]).unit(), (line[i + 1] - line[i]).unit())
    if arriving.cross(leaving) > 0.0 { posts.push(Post { at: line[i], arriving, leaving }) }
  }

  posts
}

// This is Floyd and Warshall's method.
fn Air.link_posts(self) -> List<List<Link>> {
  count = @posts.size
  var links = List.filled(count, List.filled(count, Link { length: F64.infinity(), next: 0 }))
  for from, post in @posts {
    for seen in @posts_seen_from(post.at) {
      links[from][seen.post] = Link { length: seen.length, next: seen.post }
    }
  }

  for via in 0..count {
    for from in 0..count {
      for to in 0..count {
        length = links[from][via].length + links[via][to].length
        if length < links[from][to].length {
          links[from][to] = Link { length, next: links[from][via].next }
        }
      }
    }
  }

  links
}

// The path starts with `from` and ends with `to`. It's none if just one of them is in the rock.
pub fn Air.path(self, from: Vector, to: Vector) -> List<Vector>? {
  if @side_in_the_way(from, to) is none { return [from, to] }

  (first, last) = try @best_posts(@posts_seen_from(from), @posts_seen_from(to))
  var path: List<Vector> = [from, @posts[first].at], post = first
  while post != last {
    post = @links[post][last].next
    path.push(@posts[post].at)
  }

  path.push(to)
  path
}

// The nearest point on each side of the rock that's within `range` of a place.
pub fn Air.rock_near(self, place: Vector, range: F64) -> List<Vector> {
  var points = List<Vector>()
  for i in 1..@boundary.size {
    (from, to) = (@boundary[i - 1], @boundary[i])
    if place.y + range < min(from.y, to.y) or place.y - range > max(from.y, to.y) { continue }
    nearest = between(from, to, nearest_share(from, to, place))
    if distance(nearest, place) < range { points.push(nearest) }
  }

  points
}

// The first and the last post of the shortest path.
fn Air.best_posts(self, firsts: [Sighting], lasts: [Sighting]) -> (Size, Size)? {
  var best: (Size, Size)? = none, shortest = F64.infinity()
  for first in firsts {
    for last in lasts {
      length = first.length + @links[first.post][last.post].length + last.length
      if length < shortest { (best, shortest) = ((first.post, last.post), length) }
    }
  }

  best
}

fn Air.posts_seen_from(self, place: Vector) -> List<Sighting> {
  // The side that hid one post usually hides the next, so it's tried before all the others.
  var seen = List<Sighting>(), hiding = 1
  for index, post in @posts {
    if post.faces(place) or @is_in_the_way(hiding, place, post.at) { continue }
    if @side_in_the_way(place, post.at) is some(side) {
      hiding = side
    } else {
      seen.push(Sighting { post: index, length: distance(place, post.at) })
    }
  }

  seen
}

// From a place that can see both sides of a post, there's never a reason to turn at it.
fn Post.faces(self, place: Vector) -> Bool {
  (place - @at).cross(@arriving) > 1.0 and (place - @at).cross(@leaving) > 1.0
}

// A side is known by the position of its end in the boundary.
fn Air.side_in_the_way(self, from: Vector, to: Vector) -> Int? {
  run = to - from
  var was_left = run.cross(@boundary[0] - from) > 0.0
  for i in 1..@boundary.size {
    is_left = run.cross(@boundary[i] - from) > 0.0
    if is_left != was_left and straddles(@boundary[i - 1], @boundary[i], from, to) { return i }
    was_left = is_left
  }

  none
}

fn Air.is_in_the_way(self, side: Int, from: Vector, to: Vector) -> Bool {
  (start, end) = (@boundary[side - 1], @boundary[side])
  straddles(from, to, start, end) and straddles(start, end, from, to)
}

// Whether `from` and `to` are on opposite sides of the line through `a` and `b`.
fn straddles(a: Vector, b: Vector, from: Vector, to: Vector) -> Bool {
  ((b - a).cross(from - a) > 0.0) != ((b - a).cross(to - a) > 0.0)
}
