#!/usr/bin/env python3
# Crawls a site of PAGES pages, each with a menu of 150 links, one of them dead. The home page is an
# index of them all. With the menu's, the default of 99,000 pages comes close to the limit on addresses.
import asyncio
import os
import resource
import time

PAGES = int(os.environ.get("PAGES", 99_000))
MENU = "".join(f'<li><a href="/topics/{n}/#intro">Topic</a>' for n in range(149)) + '<a href="/gone">x</a>'
INDEX = "".join(f'<a href="/articles/{n}/">x</a>' for n in range(PAGES))


async def serve(reader, writer):
    try:
        while True:
            path = (await reader.readuntil(b"\r\n\r\n")).split()[1]
            body = (INDEX if path == b"/" else f'<h1 id="intro">{MENU}').encode()
            head = b"HTTP/1.1 %d -\r\nContent-Type: text/html\r\nContent-Length: %d\r\n\r\n"
            writer.write(head % (404 if path == b"/gone" else 200, len(body)) + body)
    except (asyncio.IncompleteReadError, ConnectionError):
        writer.close()


async def main():
    port = int(os.environ["PORT"])
    async with await asyncio.start_server(serve, "127.0.0.1", port):
        start = time.time()
        checker = await asyncio.create_subprocess_exec(
            os.environ["PROGRAM"], "--site", f"127.0.0.1:{port}", "--http", stdout=asyncio.subprocess.PIPE
        )
        report = (await checker.communicate())[0].decode()

    megabytes = resource.getrusage(resource.RUSAGE_CHILDREN).ru_maxrss // 1024
    print(report.splitlines()[-1], f"{time.time() - start:.1f} s, {megabytes} MB")
    assert checker.returncode == 1
    assert report.count("\n  on ") == PAGES + 149
    assert report.endswith(
        f"Crawled {PAGES + 150:,} pages and checked {PAGES + 151:,} addresses: "
        "1 dead link, 0 missing anchors, 0 redirect loops, 0 unsure.\n"
    )


asyncio.run(main())
