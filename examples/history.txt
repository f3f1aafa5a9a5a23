# One release on each line, in any order. A stamp needs recording only if the template didn't make it.
3.9.0       android=390  windows=-
4.0.0
4.1.0-rc
4.1.0-rc.0
4.1.0       android=40101950  # stamped by hand
4.1.1
4.2.0-beta.12
4.2.0-rc.2
