# Pond Food Web

A classroom service that builds a food web from pupils' pond observations, and shows which creatures would lose their food if one disappeared. It's an HTTP API on Postgres.
