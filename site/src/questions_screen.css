li { flex-wrap: wrap }
li > div { flex: 1 1 20rem; overflow-wrap: anywhere }
small { white-space: normal }
