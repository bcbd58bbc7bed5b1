test "every silhouette fits on the sun, and they take similar amounts of paper" {
  for request in Request.all {
    expect grid.sun.has_all(request.silhouette())
    expect 180 <= request.silhouette().size <= 230
  }
}
