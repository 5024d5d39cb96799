# Virtual set
A scene database for a virtual film set, which speaks lines of JSON over TCP.
