// Two drivers that use one folder at the same time.
import server/scenarios { check_concurrent }
import ../main { with_driver }

test "two drivers on one folder act as if one ran after the other" with scenarios {
  with_driver(
    () => check_concurrent(
      "db",
      "db",
      first_input: "put|a|x|x|y\ncompact\nput|c|w|x|y\nlist\n",
      second_input: "put|b|z|z|y\ncompact\nlist\n",
    )
  )
}

test "two drivers that rename each other's labels take turns" with scenarios {
  with_driver(
    () => check_concurrent(
      "db",
      "db",
      first_input: "put|a|x|x|y\nrename|y|x\nassets\n",
      second_input: "put|b|x|y|y\nrename|x|z|host\nassets\n",
    )
  )
}

test "two drivers that retag to the same tag take turns" with scenarios {
  with_driver(
    () => check_concurrent(
      "db",
      "db",
      first_input: "put|a|x|x|y\nretag|a|c\nassets\n",
      second_input: "put|b|z|z|y\nretag|b|c\nassets\n",
    )
  )
}
